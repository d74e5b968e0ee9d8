stet 55 sha384:26ddffcae810c9e652173bd82c143449b901fbec22662ef3d37be99e9c436ea6b13803723d2f2c6d0cbd96cded67af8a

// All that this program may access. If its code needs more, stet check says what to add.
limits src/main.stet
  may connect to $HOME/.local/state/throttle, $THROTTLE_DIR, $XDG_RUNTIME_DIR/throttle
  may listen on $HOME/.local/state/throttle, $THROTTLE_DIR, $XDG_RUNTIME_DIR/throttle
  may edit $HOME/.local/state/throttle, $THROTTLE_DIR, $XDG_RUNTIME_DIR/throttle
  may read anything
  may run anything
  only src/freezer may use ProcessControl except ProcessControl.umask
  only src/inheritance, src/launcher may use ProcessControl.umask
  only src/launcher, src/lookups may use system.any_path
  only src/launcher may use exec.any_program
