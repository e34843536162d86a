import widgets/toasts
import widgets/tooltips
import ./views/figures { Figures }
import ./views/floor_plan { FloorPlan }
import ./views/settings { BeltSettings, RoomSettings }
import ./views/toolbar { Toolbar }
import ./views/verdict { Verdict }

view Page() {
  <div class="app">
    <header class="masthead">
      <img src="/icon.svg" alt="" width="28" height="28"/>
      <h1>"Sushi Belt Loop"</h1>
      <p>"Drag a conveyor round the room, and see who eats when."</p>
      <Toolbar/>
    </header>
    <main class="desk">
      <section class="stage" aria-label="The dining room">
        <Figures/>
        <FloorPlan/>
        <Verdict/>
      </section>
      <aside class="sidebar">
        <BeltSettings/>
        <RoomSettings/>
      </aside>
    </main>
    <toasts.ToastList/>
    <tooltips.Tooltips/>
  </div>
}
