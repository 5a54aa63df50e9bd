import ./stage { Stage }

view Page() {
  <main>
    <header class="masthead"><h1>"The Dog Who Says " <em>"No"</em></h1></header>
    <Stage/>
  </main>
}
