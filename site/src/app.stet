import ./stage { Stage }

view Page() {
  <main class="dark">
    <header>
      <h1>"The Dancing Plank Doll"</h1>
    </header>
    <Stage/>
  </main>
}
