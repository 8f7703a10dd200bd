stet 55 sha384:26ddffcae810c9e652173bd82c143449b901fbec22662ef3d37be99e9c436ea6b13803723d2f2c6d0cbd96cded67af8a

// Each layer may import only other layers, and never in a cycle.
folder src/units trusted
folder src/hydraulics trusted
folder src/fitting trusted
folder src/lookup trusted
folder src/release trusted
folder src/input trusted
folder src/building trusted
folder src/output trusted

// All that this program may access. If its code needs more, stet check says what to add.
limits src/main.stet
  may read args
  may edit $--out
  only src/commands/reading, src/output/folder, src/output/replacing may use files.read
  only src/output/folder may use files except files.read
