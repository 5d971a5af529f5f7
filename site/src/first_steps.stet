// What a manager has to do to set up a new condominium.
import icons { Icon }
import ../../src/apartments

pub view FirstSteps() {
  live found = Server.apartments.list()
  live listed = @found else []

  <div class="card stack">
    <h2>"Set up your condominium"</h2>
    <ol class="list steps">
      <FirstStep is_done={not @listed.is_empty()}>
        <a href="/apartments">"Add the apartments"</a>
      </FirstStep>
      <FirstStep is_done={@listed.any(apartment => not apartment.residents.is_empty())}>
        <a href="/people">"Assign residents to them"</a>
      </FirstStep>
      <FirstStep is_done={false}>"Open the first draw, below"</FirstStep>
    </ol>
  </div>
}

view FirstStep(is_done: Bool, children: view()) {
  <li>
    <Icon name={if is_done { icons.circle_check } else { icons.circle }} class.success={is_done}/>
    <div>children()</div>
    if is_done { <span class="badge success">"Done"</span> }
  </li>
}
