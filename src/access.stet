// Says which code may touch files, and which may take messages away. These claims are about the
// whole program, so they're a part of main.
part of main

import file_changes { Spool, spool_with }
import io { File, Folder }
import system { Disk }
import ./archive
import ./commands
import ./input
import ./leaf { Leaf }
import ./page_file {
  PageFile, open_exclusive, open_or_create_exclusive, open_shared, reopen_exclusive,
}
import ./pager { Pager }
import ./texts
import ./transaction { Transaction }
import ./turns

// These are all the operations on files. None changes a file by its path, which may lead to another
// archive by then. Only `write_at` and `resize` change an existing file's bytes, so the claims in
// `transaction` need only be about those. A spool is no part of an archive.
claim never uses files except [
  files.read,
  io.make_folders,
  spool_with,
  Spool.add,
  Spool.next,
  Folder.open_to_edit,
  Folder.open_to_write,
  Folder.save_new,
  Folder.lock,
  Disk.lock,
  Folder.create_new,
  Folder.rename,
  Folder.remove,
  Folder.sync,
  File.write_at,
  File.resize,
  File.sync,
]

// An archive's folder is only looked up as it's opened, and `io.open` is only for an import's
// input.
claim never uses Folder.open_to_read except [open_shared]
claim never uses Folder.open_to_edit except [open_exclusive, open_or_create_exclusive]
claim never uses Folder.open_to_write except [page_file.exclusive_file]
claim never uses Folder.save_new except [open_or_create_exclusive]
claim never uses io.open except [input.with_whole]

// No command gets ahead of those that are waiting. A spool only locks its own file.
claim never uses Folder.lock except [turns.take_turn]
claim never uses Disk.lock except [turns.take_turn, spool_with]

claim never uses turns.take_turn except [
  open_shared,
  open_exclusive,
  open_or_create_exclusive,
  reopen_exclusive,
  PageFile.unlock_during,
]

// Once an archive exists, only a transaction changes it. Its claims say when it may.
claim never uses Folder.rename except [Transaction.commit]
claim never uses Folder.create_new except [Transaction.write, Transaction.commit]
claim never uses Folder.remove except [transaction.begin, Transaction.discard, Transaction.commit]
claim never uses File.write_at except [transaction.begin, Transaction.write, Transaction.commit]
claim never uses File.resize except [Transaction.discard]
claim never uses File.sync except [transaction.begin, Transaction.sync_tidying, Transaction.commit]

claim never uses Folder.sync except [
  transaction.begin,
  Transaction.sync_tidying,
  Transaction.commit,
]

// Every command goes through `archive`, which settles any doubt about a journal first.
claim never uses open_or_create_exclusive except [archive.change]
claim never uses open_exclusive except [archive.change_existing, archive.read_then_change]
claim never uses reopen_exclusive except [archive.read_then_change]
claim never uses pager.reader_of except [archive.checked_reader]
claim never uses transaction.begin except [archive.change_file]

// Nothing but a delete takes a message out of its leaf, erases a text or frees a page.
claim never uses Leaf.remove except [commands.delete, commands.print_and_delete]
claim never uses texts.erase except [commands.delete, commands.print_and_delete]
claim never uses Pager.free except [commands.delete, commands.print_and_delete]
