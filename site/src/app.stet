import ./city/atlas
import ./views/workshop { Workshop }

view Page() {
  <div class="page dark"><Workshop district={atlas.districts[0]}/></div>
}
