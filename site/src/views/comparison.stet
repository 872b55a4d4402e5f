// A label's candidates side by side, under the questions that could settle it.
import ../fauna/fauna { concept_of, fauna }
import ../fauna/findings { progress }
import ../fauna/pictures { has_other_looks, pictured_traits }
import ../fauna/stories { in_words }
import ../place
import ../rules/differences { is_compared, is_decisive, states_of }
import ../rules/features { Facet, Feature }
import ../rules/history { Concept }
import ../rules/questions { is_asked }
import ../rules/tracing { Tracing }
import ../rules/verdict { mismatches }
import ./portrait { Portrait }
import ./prose { Prose }
import ./range_map { RangeMap }

const observable: List<Facet> = Facet.all.filter(facet => facet.is_observable())

pub view Comparison(traced: Tracing) {
  live rivals = fauna.history.concepts_of(traced.candidates)
  live compared = observable.filter(facet => is_compared(facet, @rivals))
  live alike = observable.filter(facet => not @compared.has(facet))

  <section class="graphic">
    <h2>
      if @rivals.size == 1 {
        "The only candidate"
      } else {
        "The {@rivals.size} candidates, side by side"
      }
    </h2>
    <p class="legend">
      if @rivals.size > 1 {
        "Their differences are called out, and any highlighted one would settle the label by itself."
      } else {
        "Check the specimen against it, in case the label was wrong from the start."
      }
      if not @alike.is_empty() {
        <span class="alike">
          " They’re alike in {in_words(@alike.map(facet => shared_trait(facet, @rivals[0])))}."
        </span>
      }
    </p>
    <Questions traced={traced}/>
    <ul class="candidates" class.sole={@rivals.size == 1}>
      for id in traced.candidates {
        <Candidate id={id} traced={traced} compared={@compared}/>
      }
    </ul>
  </section>
}

// A trait that varies is spelled out, since the pictures may show different forms of it.
fn shared_trait(facet: Facet, concept: Concept) -> Text {
  states = states_of(concept, facet).map(state => state.label().lower_ascii())
  if states.size == 1 or facet == :region { return facet.label.lower_ascii() }
  "{facet.label.lower_ascii()} (each can be {in_words(states, conjunction: "or")})"
}

view Questions(traced: Tracing) {
  <div class="questions">
    for facet in observable {
      if not is_asked(fauna.history, traced, facet) { continue }
      answer = traced.evidence.first_where(clue => clue.facet() == facet)
      <label>
        if facet == :region { "Caught in" } else { {facet.label} }
        <select
          value={answer?.slug() else ""}
          on.change={place.change_label(:observe(facet, Feature.from_slug(value)))}
        >
          <option value="">"Not known"</option>
          for state in facet.features() key state.slug() {
            <option value={state.slug()}>{state.label()}</option>
          }
        </select>
      </label>
    }
    <p class="progress" role="status"><Prose text={progress(traced)}/></p>
  </div>
}

view Candidate(id: Int, traced: Tracing, compared: [Facet]) {
  concept = concept_of(id)
  objections =
    in_words(mismatches(concept, traced.evidence).map(clue => clue.facet().label.lower_ascii()))
  is_possible = traced.possible().has(id)
  is_answer = traced.verdict == :settled(id)
  pictured = pictured_traits(traced, id)

  // A note on the picture would mislead about a trait that varies within the species.
  constant = compared.filter(facet => states_of(concept, facet).size == 1)

  <li class="candidate" class.ruled-out={not is_possible} class.answer={is_answer}>
    <header>
      <p class="kicker">
        if is_answer {
          "This is it"
        } else if not is_possible {
          "Ruled out by {objections}"
        } else if objections != "" {
          "Differs in {objections}"
        } else {
          "Possible"
        }
      </p>
      <h3><a href={place.link_to_species(id)}><i>{concept.name.binomial()}</i></a></h3>
      <small>{concept.name.citation()}</small>
    </header>
    <div class="picture">
      <Portrait traits={pictured} noted={constant}/>
      if is_answer and has_other_looks(id, pictured) {
        <p class="other-looks">"This species has other looks too."</p>
      }
    </div>
    <dl>
      for facet in compared {
        <States id={id} facet={facet} candidates={traced.candidates}/>
      }
    </dl>
    <div class="range"><RangeMap features={concept.features}/></div>
  </li>
}

view States(id: Int, facet: Facet, candidates: [Int]) {
  rivals = fauna.history.concepts_of(candidates)

  <dt>{facet.label}</dt>
  <dd>
    for i, state in states_of(concept_of(id), facet) key i {
      if i > 0 { " or " }
      if is_decisive(state, rivals) { <mark>{state.label()}</mark> } else { {state.label()} }
    }
  </dd>
}
