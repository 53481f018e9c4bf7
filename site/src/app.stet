import ./rules/sum

view Page() {
  <main class="flow narrow"><h1>"Sums for the Cake Trolley"</h1></main>
}
