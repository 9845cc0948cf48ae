import ./desk
import ./ui/staff { Staff }

view Page() {
  <main class="paper">
    <h1>{desk.part.title}</h1>
    <Staff score={desk.score} label="The whole part"/>
  </main>
}
