import ../place

pub view Masthead() {
  <header>
    <a class="title" href={place.link_to(:catalog)}>"Beetle Names Through Time"</a>
  </header>
}
