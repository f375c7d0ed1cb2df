// The receipts of uploads that had an idempotency-key. ../receipts.stet says what they're for.
part of state

// What an upload with an idempotency-key had in it, and what it was told. It may outlast its batch.
pub data Receipt { files_hash: Text, batch: BatchSummary }

// This is how long the library keeps a key.
const key_lifetime = 24h

// A receipt mustn't go before its key.
const receipt_lifetime = key_lifetime + 1h

pub fn Receipt.key_expires_at(self) -> Moment { @batch.uploaded_at + key_lifetime }

pub data ReceiptIndexes { expires: store.Due }

pub ReceiptIndexes is store.Indexes<Key, Private<Receipt>> {
  fn add_keys(edit self, _key: Key, stored: Private<Receipt>) {
    @expires.add(stored.read_for_index(@expires).batch.uploaded_at + receipt_lifetime)
  }
}

fn receipt_rules(before: State, after: State, edit tx: Tx) {
  viewer = access.writer_for(tx)
  receipts_come_with_batches = after.receipts.all_changes(before.receipts, (_, _, new_row) => {
    saved = new_row else return true
    receipt = viewer.open(saved) else return false
    after.batches.has(viewer.key(receipt.batch.id))
      and not before.batches.has(viewer.key(receipt.batch.id))
  })

  tx.guard_rule("a receipt is saved only along with its batch", receipts_come_with_batches)
}
