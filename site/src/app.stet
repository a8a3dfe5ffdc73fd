import ./views/controls { Controls, Totals }
import ./views/desktop { Desktop }

view Page() {
  <main class="office light">
    <header>
      <h1>"Permit Office Patience"</h1>
    </header>
    <div class="desk-area"><Desktop/></div>
    <div class="counter">
      <Totals/>
      <Controls/>
    </div>
  </main>
}
