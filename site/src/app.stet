import ./city/atlas
import ./views/workshop { Workshop }

view Page() {
  <Workshop number={0} district={atlas.districts[0]}/>
}
