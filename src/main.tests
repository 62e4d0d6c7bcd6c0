import ./fixtures { joined, play }  // so that stet eval has them

// stet eval only looks in this file for a function that starts a scene, and passes over one that's
// imported. Without this, it would start the server with no admin and no mail.
fn eval_scene(scene: fn()) { play(scene) }
