// Who someone's closest relatives are, by number. In an upload the numbers are positions, and in
// the shared tree they're ids.

pub type Relation = parent | partner | child

pub table Relation.inverse(self) -> Relation {
  :parent  => :child
  :partner => :partner
  :child   => :parent
}

pub data Kin { parents: List<Size> = [], partners: List<Size> = [], children: List<Size> = [] }

pub fn Kin.of(self, relation: Relation) -> edit List<Size> {
  match relation {
    :parent => @parents
    :partner => @partners
    :child => @children
  }
}

// `relative` is the `relation` of `person`.
pub data Link { person: Size, relation: Relation, relative: Size }

// The same link, as it's seen from its other end.
pub fn Link.reversed(self) -> Link {
  Link { person: @relative, relation: @relation.inverse(), relative: @person }
}

// Whether having `relative` as this `relation` would make one of two partners the other's parent.
pub fn Kin.mixes_partner_and_parent(self, relation: Relation, relative: Size) -> Bool {
  match relation {
    :partner => @parents.has(relative) or @children.has(relative)
    :parent | :child => @partners.has(relative)
  }
}
