// The register, with every recorded coat of arms.
import ../../src/register
import ./layout { Shell }

view RegisterScreen() at "/" in Shell {
  live entries = await Server.register.list()

  <h1>"The register"</h1>
  <ul class="list">
    for arms in @entries { <li>{arms.bearer}</li> }
  </ul>
}
