// Who is calling, and what they may do. Supervisors have tokens from the setting SUPERVISOR_TOKENS,
// and each device has a key that a supervisor issued.
import codec
import error
import server/auth
import server/config
import server/http { SignedIn }
import server/verbs { NoDatabase }
import ./devices { Device }
import ./state { database }

pub const supervisor_role = 1
const device_role = 0

pub fn sign_in(supervisors: config.Tokens, request: http.SignInRequest) -> auth.SignIn<Text> {
  if auth.verify_token(request.bearer(), supervisors) is some(token) {
    return auth.by_proof(token, supervisor_role)
  }

  auth.by_hash(request.bearer(), hash => {
    id = database.state().keys.device_id(codec.hex(hash)) else return :unknown
    :found(id, device_role)
  })
}

fn is_device(caller: SignedIn<Text>, device: Device) -> Bool {
  caller.role == device_role and caller.id == device.id()
}

data InPath { name: Text }

// A caller who may report the queue of the lane in the path. A supervisor may stand in for a
// broken counter.
pub check Reporter { pub readonly by: SignedIn<Text>, pub readonly lane: Text }

pub Reporter is verbs.Caller<Text> {
  checks = ["own lane or supervisor"]
  fn admit(take by: SignedIn<Text>, given: InPath, edit _tx: NoDatabase) -> Reporter {
    if by.role != supervisor_role and not is_device(by, :counter(given.name)) {
      fail error.forbidden()
    }

    Reporter { by, lane: given.name }
  }
}

// The sign at the junction in the path. Nobody else can speak for it, not even a supervisor.
pub check OwnSign { pub readonly by: SignedIn<Text>, pub readonly junction: Text }

pub OwnSign is verbs.Caller<Text> {
  checks = ["own sign"]
  fn admit(take by: SignedIn<Text>, given: InPath, edit _tx: NoDatabase) -> OwnSign {
    if not is_device(by, :sign(given.name)) { fail error.forbidden() }
    OwnSign { by, junction: given.name }
  }
}
