// What a visitor sees, at any address, until they sign in.
import ./glass { Glass }
import ./sign_in { SignInForm }

pub view Welcome() {
  <div class="welcome">
    <div class="stack">
      <div class="glasses"><Glass/><Glass is_marked={true}/><Glass/></div>
      <h1>"When Customers Would Notice"</h1>
      <p>
        "Two cups hold the usual water, and one holds a blend with a new source. Pick the odd one out, and help us learn how much the supply can change before people taste it."
      </p>
    </div>
    <SignInForm/>
  </div>
}
