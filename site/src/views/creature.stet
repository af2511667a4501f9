import ../art/silhouette { Form, ground_level }
import ../rules/body { Body }

// A silhouette, for use inside an <svg>. It takes its colors from the side's class around it.
pub view Creature(form: Form) {
  live shape = form.silhouette()

  <g
    class="creature"
    transform="translate(50 {ground_level}) scale({@shape.scale}) translate(-50 -{ground_level})"
  >
    <path class="halo" d="{@shape.far_limbs}{@shape.plumes}{@shape.body}{@shape.wing}"/>
    <path class="far" d={@shape.far_limbs}/>
    <path class="plume" d={@shape.plumes}/>
    <path class="hide" d={@shape.body}/>
    <path class="plume" d={@shape.wing}/>
    <circle class="eye" cx={@shape.eye.x} cy={@shape.eye.y} r="1.6"/>
  </g>
}

pub view Portrait(body: Body) {
  <svg class="portrait" viewBox="-4 0 108 96" aria-hidden="true"><Creature form={Form(body)}/></svg>
}
