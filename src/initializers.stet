// Has readers meet a class's fields before its methods. Definitions are just indexes here.
import ./reliance { mark_reached, relies_on }

// Returns those of the methods that should refer to their `__init__`. One that it relies on would
// form a cycle with it.
pub fn followers_of(needs: [List<Int>], initializer: Int, methods: [Int]) -> List<Int> {
  claim every method in methods { result.has(method) or relies_on(needs, initializer, method) }
  claim every method in result {
    methods.has(method) and not relies_on(needs, initializer, method)
  }

  var is_relied_on = List.filled(needs.size, false)
  mark_reached(needs, edit is_relied_on, [initializer])
  methods.filter(method => not is_relied_on[method])
}
