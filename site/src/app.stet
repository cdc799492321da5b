import ./art/motif
import ./views/picture { Picture }

view Page() {
  <main class="flow">
    <h1>"Wax and Dye Sequence"</h1>
    <div class="columns">
      for shown in motif.ready_made() key shown.name {
        <Picture layers={shown.art.layers()} fills={shown.targets()} label={shown.name}/>
      }
    </div>
  </main>
}
