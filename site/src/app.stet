import ./stage { Stage }

view Page() {
  <main class="dark">
    <header><h1>"Leaky Pipe Lettering"</h1></header>
    <Stage/>
  </main>
}
