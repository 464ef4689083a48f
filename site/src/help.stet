// How to play.
import ./legend { Legend }
import ./rules/climb { slips_to_fall }

pub view Help() {
  <p class="goal">"Climb to the moth at the top."</p>
  <ol class="help">
    <li>
      <b>"Hold"</b>
      " Space, or press the glass, to peel the next foot. It sweeps out along its arc and back."
    </li>
    <li>
      <b>"Let go"</b>
      " to plant it. Its number is the grip that it will get, and a red cross means that the next lift would slip."
    </li>
    <li>
      <b>"The other three carry the load,"</b>
      " which grows with the reach. The arc turns red where they’d slip, and {slips_to_fall} slips are a fall."
    </li>
    <li><b>"To wear dust off,"</b> " a foot must step clear of the specks it leaves."</li>
    <li><b>"Steer"</b> " by taking shorter, wider steps on the side that you want to go to."</li>
  </ol>
  <Legend/>
}
