import ./scene/scene { Scene }

view Page() {
  <div class="console dark">
    <main><Scene/></main>
  </div>
}
