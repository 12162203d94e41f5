// The networks that most scenes begin with. Each is built on Ann, Bo and Cy, and a name has the
// same part in all of them: Cy and Flo advise in law, and the others don't.
import ./users { Graduate, acquaint, admitted }

// Ann ── Bo ── Cy
pub fn ann_bo_and_cy() -> (Graduate, Graduate, Graduate) {
  (ann, bo, cy) = (admitted("Ann"), admitted("Bo"), admitted("Cy", :law))
  acquaint([ann, bo, cy])
  (ann, bo, cy)
}

pub data ForkAtBo { ann: Graduate, bo: Graduate, cy: Graduate, di: Graduate, flo: Graduate }

// Ann ── Bo ── Cy
//        └──── Di ── Flo
pub fn fork_at_bo() -> ForkAtBo {
  (ann, bo, cy) = ann_bo_and_cy()
  (di, flo) = (admitted("Di"), admitted("Flo", :law))
  acquaint([bo, di, flo])
  ForkAtBo { ann, bo, cy, di, flo }
}

pub data ForkAtAnn {
  ann: Graduate,
  bo: Graduate,
  cy: Graduate,
  di: Graduate,
  ed: Graduate,
  flo: Graduate,
}

// Ann ── Bo ── Cy
// └───── Di ── Ed ── Flo
pub fn fork_at_ann() -> ForkAtAnn {
  (ann, bo, cy) = ann_bo_and_cy()
  (di, ed, flo) = (admitted("Di"), admitted("Ed"), admitted("Flo", :law))
  acquaint([ann, di, ed, flo])
  ForkAtAnn { ann, bo, cy, di, ed, flo }
}
