import ./city/atlas
import ./paint/board { Scene }
import ./stage { Stage }

view Page() {
  district = atlas.districts[0]

  <main class="dark">
    <Stage plan={district.plan} scene={Scene { rig: district.solution }}/>
  </main>
}
