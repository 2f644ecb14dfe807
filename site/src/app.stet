import ./views/seabed { Seabed }

view Page() {
  <main class="dark"><Seabed/></main>
}
