import ./screens/apiary { Apiary }

view Page() {
  <div class="page dark">
    <header>
      <h1><img src="/icon.svg" alt=""/>"Listening to the Hives"</h1>
    </header>
    <main><Apiary/></main>
  </div>
}
