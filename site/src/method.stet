// The notes on how to read a session's results, or a study's.
import ../../share/plan { Plan }

// `children` are any more points to make.
pub view Method(plan: Plan, children: view() = view() {}) {
  <section class="method">
    <h2>"How to read this"</h2>
    <ul>
      <li>
        "Each blend of {plan.new_source.name} was served beside two cups of {plan.usual_water.name}. A person's threshold is the weakest blend that they got right along with every stronger one."
      </li>
      <li>
        "One guess in three is right, and that isn't corrected for. So the share runs high at the strongest blend or two."
      </li>
      <li>
        "At a blend that was tasted, the likely range is a 95% Wilson interval. It allows for the panel's size, and assumes that the panel tastes as customers do."
      </li>
      <li>
        "Between two tasted blends, the panel can't say where people begin to notice. So the range runs from the bottom of the weaker one's to the top of the stronger one's. Below the weakest, it runs from 0% to the top of that one's. There's no range for the usual water, or beyond the strongest blend."
      </li>
      children()
    </ul>
  </section>
}
