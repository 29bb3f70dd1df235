// What a visitor sees before they sign in.
import ./design_code
import ./shield { Shield }
import ./sign_in { SignInForm }

const parade: [Str] = [
  "red-chevron-tower-silver-3",
  "gold-plain-eagle-black-1",
  "blue-quartered-lily-gold-4",
  "silver-diagonal-rose-red-2",
  "green-across-shell-gold-6",
]

pub view Welcome() {
  <main class="welcome">
    <div class="stack">
      <div class="parade" aria-hidden="true">
        for code in parade { <Shield design={design_code.read_or_first(code)}/> }
      </div>
      <h1>"Are these arms taken?"</h1>
      <p>
        "Design a coat of arms, see at once how it differs from those on record, and apply to the office to make it yours."
      </p>
    </div>
    <SignInForm/>
  </main>
}
