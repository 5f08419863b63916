view Page() {
  <main class="flow narrow"><h1>"Was It Really One Time"</h1></main>
}
