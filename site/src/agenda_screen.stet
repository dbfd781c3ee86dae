// The first screen, with the user's own viewings.
import ./shell { Shell }

view AgendaScreen() at "/" in Shell {
  <title>"My viewings"</title>
  <h1>"My viewings"</h1>
}
