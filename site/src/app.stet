import ./city/atlas
import ./views/workshop { Workshop }

view Page() {
  <Workshop district={atlas.districts[0]}/>
}
