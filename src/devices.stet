// The devices that call the service, and their keys. Only a key's hash is stored.
import codec
import server/auth
import server/http { Response }
import server/store

pub type Device = counter(Text) | sign(Text)

// The name that a device signs in as.
pub fn Device.id(self) -> Text {
  match self {
    :counter(lane) => "counter:{lane}"
    :sign(junction) => "sign:{junction}"
  }
}

data KeyIndexes { hash: store.Index<Text> }

KeyIndexes is store.Indexes<Text, Text> {
  fn add_keys(edit self, _id: Text, hash: Text) { @hash.add_unique(hash) }
}

pub type DeviceKeys {
  hashes: store.Table<Text, Text, store.InMemory, KeyIndexes> = store.Table(),  // by device id
}

pub DeviceKeys is store.Tables

pub fn DeviceKeys.new() -> DeviceKeys { DeviceKeys {} }

pub fn DeviceKeys.device_id(self, hash: Str) -> Text? {
  (id, _) = try @hashes.find(it => it.hash, hash)
  id
}

// Returns the one response that shows the new key. The device's earlier key stops working.
pub fn DeviceKeys.issue(edit self, device: Device) -> Response {
  token = auth.new_token()
  @hashes.put(device.id(), codec.hex(token.hash))
  http.json(201, `{}`).with_token("key", token)
}

// `before` is the keys as they were earlier in the same change.
pub fn DeviceKeys.is_unchanged(self, before: DeviceKeys) -> Bool {
  @hashes.all_changes(before.hashes, (_, _, _) => false)
}

pub fn DeviceKeys.revoke(edit self, device: Device) { @hashes.remove(device.id()) }
