import ./ui/review_screen { ReviewScreen }

view Page() {
  <div class="app">
    <header class="masthead"><h1>"Courtesy Accidental Review"</h1></header>
    <main><ReviewScreen/></main>
  </div>
}
