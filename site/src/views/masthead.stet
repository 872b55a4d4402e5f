import ../address { Screen }
import ../place

pub view Masthead() {
  <header>
    <a class="title" href={place.link_to(:catalog)}>"Beetle Names Through Time"</a>
    <nav>
      <Tab screen={:catalog}>"Catalog"</Tab>
      <Tab screen={:tracer}>"Trace a label"</Tab>
      <Tab screen={:drawer}>"Drawer"</Tab>
      <Tab screen={:index}>"Index of names"</Tab>
    </nav>
  </header>
}

view Tab(screen: Screen, children: view()) {
  <a href={place.link_to(screen)} aria-current={if place.here.screen == screen { "page" }}>
    children()
  </a>
}
