import icons { Icon }
import ../fauna/fauna { fauna }
import ../place
import ../rules/facets { count, toggled }
import ../rules/features { Facet, Feature }

pub view Filters() {
  // This only matters on a narrow screen, since a wide one always shows the filters.
  var is_open = false

  <aside aria-label="Filters" class.open={@is_open}>
    <button class="opener" aria-expanded={@is_open} on.click={@is_open = not @is_open}>
      <Icon name={icons.list_filter}/>
      "Filter by genus, region, traits or author"
    </button>
    for facet in Facet.all {
      <fieldset class="facet-{facet.name}">
        <legend>{facet.label}</legend>
        for feature in facet.features() key feature.slug() { <Choice feature={feature}/> }
      </fieldset>
    }
  </aside>
}

view Choice(feature: Feature) {
  live total = count(fauna.history, place.year, place.filters, feature)

  <label class.unused={@total == 0}>
    <input
      type="checkbox"
      aria-label={feature.label()}
      aria-describedby="count-{feature.slug()}"
      checked={place.filters.has(feature)}
      on.change={place.set_filters(toggled(place.filters, feature))}
    />
    <span class="choice">{feature.label()}</span>
    <span class="count" id="count-{feature.slug()}">"{@total}"</span>
  </label>
}

pub view ChosenFilters() {
  for feature in place.filters key feature.slug() {
    <button
      class="small chosen"
      aria-label="Remove {feature.label()}"
      on.click={place.set_filters(toggled(place.filters, feature))}
    >
      {feature.label()}
      <Icon name={icons.x}/>
    </button>
  }
  if not place.filters.is_empty() {
    <button class="small link" on.click={place.set_filters([])}>"Clear filters"</button>
  }
}
