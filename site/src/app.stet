import ./views/stage { Stage }

view Page() {
  <main class="stage" style.height="100dvh"><Stage/></main>
}
