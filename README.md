# After the Ice Storm

An HTTP service where utility crews practice restoring power to an invented town.
