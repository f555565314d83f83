// The row of animals to choose from.
import ./bench
import ./breath
import ./cupboard
import ./figure { framing, path_of }
import ./rules/animal { Animal }
import ./rules/piece { stars_for }
import ./rules/silhouette { silhouette_of }
import ./verdict { Stars }

fn choose(animal: Animal) {
  if animal == bench.plan.animal { breath.put_down() } else { breath.clear_away() }
  bench.choose(animal)
}

pub view Shelf() {
  <nav class="shelf" aria-label="Animals">
    for animal in Animal.all { <Place animal={animal}/> }
  </nav>
}

// An animal's place has its silhouette, until there's a piece to stand there.
view Place(animal: Animal) {
  live best = cupboard.kept.best(animal)
  live points = @best?.points() else copy silhouette_of(animal).points

  <button
    class="plain"
    aria-label={
      if @best is some(best) { "{animal.title}, best {best.likeness}%" } else { animal.title }
    }
    aria-pressed={bench.plan.animal == animal}
    on.click={choose(animal)}
  >
    <svg viewBox="0 0 100 100" aria-hidden="true">
      if @best is not none { <path class="stick" d="M50 60V100"/> }
      <path
        class={if @best is none { "shadow" } else { "candy" }}
        d={path_of(@points, framing(@points))}
      />
    </svg>
    <span class="title">{animal.title}</span>
    <Stars count={stars_for(animal, @best?.likeness else 0)}/>
  </button>
}
