// The first screen.
import ./layout { Shell }

view HomeScreen() at "/" in Shell {
  <main class="flow"><h1>"No drill is under way"</h1></main>
}
