import ./practice { Practice }

view Page() {
  <main class="light">
    <header class="masthead"><h1>"The Dog Who Says " <em>"No"</em></h1></header>
    <Practice/>
  </main>
}
