// The panel that's shown once the piece has been blown.
import ./figure { framing, path_of }
import ./rules/animal { Animal }
import ./rules/credit { Credit }
import ./rules/piece { Piece, star_marks }
import ./rules/silhouette { silhouette_of }

pub view Verdict(piece: Piece, credit: Credit) {
  live animal = piece.plan.animal

  <section class="verdict" aria-label="Verdict">
    <p class="byline muted">{credit.byline()}</p>
    <h2>{remark(@animal, piece.stars(), piece.plan.marks.any(mark => mark.is_limb()))}</h2>
    <p class="likeness"><strong>"{piece.likeness()}%"</strong> " alike"</p>
    <Stars count={piece.stars()}/>
    if star_marks(@animal).get(piece.stars()) is some(next) {
      <p class="next muted">"The next star is at {next}%."</p>
    }
    if credit.is_borrowed() {
      <p>"Borrowed pieces stay off the shelf. Changing a mark makes it yours."</p>
    }
    <Comparison piece={piece}/>
  </section>
}

table remark(animal: Animal, stars: Size, has_limb: Bool) -> Text {
  _ | 0 | false => "A handsome potato"
  _ | 0 | true  => "A creature new to science"
  _ | 1 | _     => "{with_article(animal)}, if you squint"
  _ | 2 | _     => "Very nearly {with_article(animal).lower_ascii()}"
  _ | _ | _     => "{with_article(animal)} to be proud of"
}

fn with_article(animal: Animal) -> Text {
  if animal == :elephant { "An elephant" } else { "A {animal.name}" }
}

pub view Stars(count: Size) {
  <span class="stars" role="img" aria-label="{count} of 3 stars">
    for star in 0..3 {
      if star < count { <span class="won">"★"</span> } else { <span>"☆"</span> }
    }
  </span>
}

// The two shapes as they were judged, one over the other.
view Comparison(piece: Piece) {
  live silhouette = silhouette_of(piece.plan.animal).points
  live camera = framing(piece.points + @silhouette)
  live silhouette_path = path_of(@silhouette, @camera)
  live sugar_path = path_of(piece.points, @camera)
  live shares = piece.overlap.shares()

  <figure>
    <svg viewBox="0 0 100 100" role="img" aria-label="The piece over its silhouette">
      <clipPath id="inside"><path d={@silhouette_path}/></clipPath>
      <path class="unfilled" d={@silhouette_path}/>
      <path class="spilled" d={@sugar_path}/>
      <path class="shared" d={@sugar_path} clip-path="url(#inside)"/>
    </svg>
    <ul>
      <li class="shared">"{@shares.shared}% matches"</li>
      <li class="spilled">"{@shares.spilled}% spills over"</li>
      <li class="unfilled">"{@shares.unfilled}% is unfilled"</li>
    </ul>
  </figure>
}
