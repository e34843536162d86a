import ./views/floor_plan { FloorPlan }

view Page() {
  <div class="app">
    <header class="masthead"><h1>"Sushi Belt Loop"</h1></header>
    <main class="desk">
      <section class="stage" aria-label="The dining room"><FloorPlan/></section>
    </main>
  </div>
}
