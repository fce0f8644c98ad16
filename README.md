# unfolding

Treats recursive definitions as the infinite trees that they unfold to.
