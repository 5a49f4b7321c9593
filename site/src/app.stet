import ./rules/samples
import ./views/paper { Paper }

view Page() {
  <main class="desk"><Paper sheet={samples.morning}/></main>
}
