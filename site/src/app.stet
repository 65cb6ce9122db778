import ./stage { Stage }

view Page() {
  <main class="light">
    <Stage/>
    <header>
      <h1>"The Empty Playground Swing"</h1>
      <p>"Nobody’s watching."</p>
    </header>
  </main>
}
