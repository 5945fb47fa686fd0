// The first screen.
import ./layout { Shell }

view HomeScreen() at "/" in Shell { <h1>"Way In"</h1> }
