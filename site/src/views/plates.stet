// The catalog's species, on one plate for each genus.
import ../fauna/fauna { concept_of, fauna, name_bearer }
import ../rules/names { Genus }
import ./beetle { Beetle }

pub view Plates(species: [Int]) {
  for genus in Genus.all {
    members = species.filter(id => concept_of(id).name.genus == genus)
    if members.is_empty() { continue }
    <section class="plate genus-{genus.name}">
      <h3><i>{genus.label}</i> <small>"{members.size} species"</small></h3>
      <ul>
        for id in members.sorted_by(id => concept_of(id).name.epithet) key fauna.name_bearers[id] {
          <Card id={id}/>
        }
      </ul>
    </section>
  }
}

view Card(id: Int) {
  name = concept_of(id).name

  <li class="specimen">
    <Beetle traits={name_bearer(id).traits}/>
    <i>{name.binomial()}</i>
    <small>{name.citation()}</small>
  </li>
}
