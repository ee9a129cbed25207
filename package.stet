stet 55

limits
  // The server names the folder at run time. With no other `may` line, nothing can be written.
  may read anything
  only folder, poller, reader may use files.read
  nobody may use files except files.read
  only hotconfig may use system.any_path
