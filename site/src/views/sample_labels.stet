// One label from each tangled history, for a visitor who has no drawer of their own.
import ../fauna/fauna { fauna, name_bearer }
import ../fauna/tangles { Tangle }
import ../place
import ../rules/trace { meanings }
import ./beetle { Beetle }

pub view SampleLabels() {
  <section aria-labelledby="samples">
    <h2 id="samples">"Or try a troublesome label from the drawers"</h2>
    <ul>
      for tangle in Tangle.all { <Sample tangle={tangle}/> }
    </ul>
  </section>
}

view Sample(tangle: Tangle) {
  meant = meanings(fauna.history, tangle.binomial, tangle.dated)[0]

  <li>
    <a class="sample" href={place.link_to_label(tangle.binomial, "{tangle.dated}")}>
      <Beetle traits={name_bearer(meant).traits}/>
      <span><b>{tangle.title}</b> <small>{tangle.binomial} <br/> "{tangle.dated}"</small></span>
    </a>
  </li>
}
