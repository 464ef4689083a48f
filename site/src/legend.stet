// What each mark on the glass does to a foot. The numbers come from the rules.
import ./rules/grip { Surface, grip_per_speck }

pub view Legend() {
  <section>
    <h3>"Reading the glass"</h3>
    <ul class="legend">
      <li class="clean-mark">
        <b>{Surface.clean.label}</b>
        <small>"Grips {Surface.clean.grip}, and wipes off {Surface.clean.wear} specks."</small>
      </li>
      <li class="plain-mark">
        <b>{Surface.plain.label}</b>
        <small>"Grips {Surface.plain.grip}, and wears off {Surface.plain.wear} specks."</small>
      </li>
      <li class="wet-mark">
        <b>{Surface.wet.label}</b>
        <small>"Grips only {Surface.wet.grip}, but rinses the toes."</small>
      </li>
      <li class="dust-mark">
        <b>"Dust"</b>
        <small>"Clings, and costs {grip_per_speck} grip a speck."</small>
      </li>
    </ul>
  </section>
}
