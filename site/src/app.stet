import ./board { Board }

view Page() {
  <div class="app dark">
    <header><h1>"Skylights " <span>"in the Lava Tube"</span></h1></header>
    <main class="stage"><Board/></main>
  </div>
}
