stet 55 sha384:26ddffcae810c9e652173bd82c143449b901fbec22662ef3d37be99e9c436ea6b13803723d2f2c6d0cbd96cded67af8a

// All that this program may access.
limits src/main.stet
  // A link may pass through any folder on its way to a build.
  may read anything
  may edit $1
  only src/main, src/memory, src/removal may use files except files.read
  only src/trails may use system.any_path
