// The shapes that many replies share.
import format { Flat }
import json { Json }

pub data WithId<K, V> { id: K, fields: Flat<V> }
pub WithId<K: Json, V: Json> is Json

pub fn with_id<K, V>(take id: K, take fields: V) -> WithId<K, V> {
  WithId { id, fields: Flat(fields) }
}

// If a list has another page, `next` is its cursor.
pub data Items<T> { items: List<T>, next: Text? = none }
pub Items<T: Json> is Json

pub type PageSize = Int where 1 <= it <= 200
