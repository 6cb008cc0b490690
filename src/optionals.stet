// Terms for claims about optional values.

pub spec fn as_list<T: Exact>(value: T?) -> [T] {
  if value is some(only) { [only] } else { [] }
}
