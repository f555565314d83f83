// The row of animals to choose from.
import ./bench
import ./breath
import ./figure { framing, path_of }
import ./rules/animal { Animal }
import ./rules/silhouette { silhouette_of }

fn choose(animal: Animal) {
  if animal == bench.plan.animal { breath.put_down() } else { breath.clear_away() }
  bench.choose(animal)
}

pub view Shelf() {
  <nav class="shelf" aria-label="Animals">
    for animal in Animal.all { <Place animal={animal}/> }
  </nav>
}

view Place(animal: Animal) {
  live points = silhouette_of(animal).points

  <button class="plain" aria-pressed={bench.plan.animal == animal} on.click={choose(animal)}>
    <svg viewBox="0 0 100 100" aria-hidden="true">
      <path class="shadow" d={path_of(@points, framing(@points))}/>
    </svg>
    <span>{animal.title}</span>
  </button>
}
