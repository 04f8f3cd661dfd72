// Laws about several calls, which are proved along with the package. Users can't import them.
import ./laws/five_turns
import ./laws/queue_calls
