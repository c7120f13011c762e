// What a visitor sees.
import ../../share/grades { Grade }
import ./how_it_works { HowItWorks }
import ./notation { Specimen }
import ./sign_in { SignInForm }

pub view Welcome() {
  <main class="welcome">
    <div class="stack">
      <hgroup>
        <h1>"Fair Copy"</h1>
        <p>"A fair fee for an engraved score, without counting every note."</p>
      </hgroup>
      <div class="bars">
        for grade in Grade.all { <Specimen grade={grade}/> }
      </div>
    </div>
    <div class="form"><SignInForm/></div>
    <HowItWorks/>
  </main>
}
