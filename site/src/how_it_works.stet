// The rules of the draw, as residents read them.
import icons { Icon }

pub view HowItWorks() {
  <ul class="rules">
    <Rule icon={icons.door_open} title="One entry for each apartment">
      "Any resident can enter it, and it counts once however many of you sign in."
    </Rule>
    <Rule icon={icons.tickets} title="Losing improves your odds">
      "You have one chance, and another for every draw that your apartment has lost."
    </Rule>
    <Rule icon={icons.repeat} title="Winners take turns">
      "Whoever won a holiday last year comes after every other entrant. A date that's passed down on the eve or later isn't a win."
    </Rule>
    <Rule icon={icons.calendar_heart} title="A season is shared out">
      "When holidays are drawn together, you rank those that you enter. You win one at most, and getting none is one loss."
    </Rule>
    <Rule icon={icons.shield_check} title="Drawn once, in the open">
      "Nobody can rerun a draw, not even the manager. A date that's given up passes down the order."
    </Rule>
    <Rule icon={icons.hand} title="A free date can be taken">
      "If nobody has a date after its draw, the first apartment to ask gets it, unless it won that date or was passed it, and gave it up. It isn't a win or a loss."
    </Rule>
  </ul>
}

view Rule(icon: icons.Drawing, title: Str, children: view()) {
  <li>
    <span class="medallion"><Icon name={icon}/></span>
    <div><b>{title}</b><p class="muted">children()</p></div>
  </li>
}
