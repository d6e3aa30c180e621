import ./desk { Desk }

view Page() {
  <main class="dark"><Desk letter={0}/></main>
}
