// The networks that most scenes begin with.
import ../person { Profile }
import ./users { Graduate, acquaint, admitted, save_profile }

// Ann knows Bo, and Bo knows Cy, who advises in law and finance.
pub fn ann_bo_and_cy() -> (Graduate, Graduate, Graduate) {
  (ann, bo, cy) = (admitted("Ann"), admitted("Bo"), admitted("Cy"))
  save_profile(cy.client, Profile { class_year: 2015, fields: [:finance, :law], is_advising: true })
  acquaint([ann, bo, cy])
  (ann, bo, cy)
}

// Ann's shortest chain is through Bo to Cy. The next is through Bo and Di to Ed.
pub data Cast { ann: Graduate, bo: Graduate, cy: Graduate, di: Graduate, ed: Graduate }

pub fn cast() -> Cast {
  (ann, bo, di) = (admitted("Ann"), admitted("Bo"), admitted("Di"))
  (cy, ed) = (admitted("Cy", :law), admitted("Ed", :law))
  acquaint([ann, bo, di, ed])
  acquaint([bo, cy])
  Cast { ann, bo, cy, di, ed }
}

// Ann's shortest chain is through Bo to Cy. The next is through Di and Ed to Flo.
pub data Six {
  ann: Graduate,
  bo: Graduate,
  cy: Graduate,
  di: Graduate,
  ed: Graduate,
  flo: Graduate,
}

pub fn six() -> Six {
  (ann, bo, cy) = (admitted("Ann"), admitted("Bo"), admitted("Cy", :law))
  (di, ed, flo) = (admitted("Di"), admitted("Ed"), admitted("Flo", :law))
  acquaint([cy, bo, ann, di, ed, flo])
  Six { ann, bo, cy, di, ed, flo }
}
