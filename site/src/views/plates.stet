// The catalog's species, on one plate for each genus.
import ../fauna/fauna { concept_of, fauna }
import ../fauna/literature { first_year, latest_work }
import ../fauna/pictures { closest_traits }
import ../fauna/stories { origin_of }
import ../place
import ../rules/names { Genus }
import ./beetle { Beetle }

pub view Plates(species: [Int]) {
  for genus in Genus.all {
    members = species.filter(id => concept_of(id).name.genus == genus)
    if members.is_empty() { continue }
    <section class="plate genus-{genus.name}">
      <h3><i>{genus.label}</i> <small>"{members.size} species"</small></h3>
      <ul>
        for id in members.sorted_by(id => concept_of(id).name.epithet) key fauna.name_bearers[id] {
          <Card id={id}/>
        }
      </ul>
    </section>
  }
}

// Whether the latest monograph made this concept. The first one made them all, which isn't news.
fn is_fresh(id: Int) -> Bool {
  first_year < concept_of(id).from and concept_of(id).from == latest_work(place.year).year
}

view Card(id: Int) {
  name = concept_of(id).name

  <li class="specimen">
    <Beetle traits={closest_traits(id, place.filters)}/>
    <a href={place.link_to_species(id)}><i>{name.binomial()}</i></a>
    <small>{name.citation()}</small>
    if is_fresh(id) {
      <span class="origin">"{origin_of(id).label} {concept_of(id).from}"</span>
    }
  </li>
}
