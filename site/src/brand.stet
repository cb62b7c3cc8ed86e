// The app's name and sign, as a link to the first screen.
import icons { Icon }

pub view Brand() {
  <a class="brand" href="/"><span class="logo"><Icon name={icons.shrink}/></span>"Roll Call"</a>
}
