stet 55 sha384:26ddffcae810c9e652173bd82c143449b901fbec22662ef3d37be99e9c436ea6b13803723d2f2c6d0cbd96cded67af8a

// All that this program may access. If its code needs more, stet check says what to add.
// Here `config` is just the FILE of each NAME=FILE argument (src/inputs.stet).
// /dev/stdin is looked up to tell whether another argument is the same pipe as `-`.
limits src/main.stet
  may read args, config, /dev/stdin
