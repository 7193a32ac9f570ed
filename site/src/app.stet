import ./floor/floor { Floor }

view Page() {
  <main>
    <header>
      <hgroup>
        <h1>"Fennel Street Bakery"</h1>
        <p>"Move a station or a route, and see which allergen labels need another look."</p>
      </hgroup>
    </header>
    <section class="workshop" aria-label="Floor">
      <Floor/>
    </section>
  </main>
}
