pub view Masthead() {
  <header>
    <a class="title" href="/">"Beetle Names Through Time"</a>
  </header>
}
